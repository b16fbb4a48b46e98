<linearGradient id="sky" x2="0" y2="1"><stop stop-color="#5db4ee"/><stop offset="1" stop-color="#d6f0ff"/></linearGradient>
<pattern id="bricks" width="24" height="14" patternUnits="userSpaceOnUse"><path d="M0 .5h24M0 7.5h24M6 0v7M18 7v7" stroke="#fff" stroke-opacity=".16"/></pattern>
<pattern id="mown" width="40" height="56" patternUnits="userSpaceOnUse"><rect width="40" height="56" fill="#74b955"/><rect width="40" height="28" fill="#7fc45f"/></pattern>
<pattern id="rain" width="110" height="130" patternUnits="userSpaceOnUse" patternTransform="scale(.7)"><path d="M6 4l8 20M52 18l8 20M88 2l8 20M28 48l8 20M74 60l8 20M8 90l8 20M48 100l8 20M96 84l8 20" stroke="#eaf6ff" stroke-opacity=".85" stroke-width="2.2" stroke-linecap="round"/></pattern>

<!-- The parts of a prop that have no fill of their own take the tint that it's used with. -->
<!-- A house stands on y = 0, and its door is at x = 42. -->
<g id="house">
  <rect x="128" y="-168" width="22" height="30" fill="#9c4f3b"/><path d="M131-168v-9h6v9M141-168v-9h6v9" fill="#d98e5f"/>
  <rect y="-150" width="180" height="34" fill="#566074"/><path d="M0-139h180M0-128h180" stroke="#464f61"/>
  <rect y="-116" width="180" height="116" fill="#bd6a4f"/><rect y="-116" width="180" height="116" fill="url(#bricks)"/>
  <path d="M0-116h180M179-116V0" stroke="#3c4252" stroke-width="4"/>
  <rect x="22" y="-70" width="40" height="70" fill="#f6efe2"/><rect x="25" y="-67" width="34" height="67"/>
  <rect x="31" y="-60" width="22" height="20" fill="#d9f1fb"/><circle cx="54" cy="-30" r="2.2" fill="#ffe08a"/>
  <rect x="26" y="-106" width="32" height="24" fill="#bfe0f0" stroke="#f6efe2" stroke-width="3"/><path d="M42-106v24" stroke="#f6efe2" stroke-width="2"/>
  <rect x="90" y="-82" width="66" height="52" fill="#ffe9a8" stroke="#f6efe2" stroke-width="4"/>
  <path d="M92-80h15q-2 26-15 36zM154-80h-15q2 26 15 36z"/><rect x="85" y="-30" width="76" height="5" fill="#e4dac6"/>
  <rect width="180" height="20" fill="#cfc7b6"/><path d="M30 0v20M60 0v20M90 0v20M120 0v20M150 0v20M0 20h180" stroke="#b3aa97"/>
</g>
<g id="fence"><path d="M0-12V280" stroke="#2c5a24" stroke-opacity=".25" stroke-width="12"/><path d="M0-12V280" stroke="#a9784a" stroke-width="5"/><path d="M0-14V280" stroke="#7d5531" stroke-width="9" stroke-dasharray="9 31"/></g>
<g id="gnome"><path d="M-5 0l1-9h8l1 9z" fill="#3767c4"/><circle cy="-11" r="4" fill="#f7cfa8"/><path d="M-4-10l4 8 4-8z" fill="#fff"/><path d="M-5-13l5-12 5 12z" fill="#e23b32"/></g>
<g id="flowers"><path d="M-8 0v-9M0 0v-13M8 0v-8" stroke="#2f7a2c" stroke-width="2"/><circle cx="-8" cy="-10" r="3.5" fill="#ffd83d"/><circle cy="-14" r="4" fill="#ff7fa8"/><circle cx="8" cy="-9" r="3.5" fill="#fff"/></g>
<g id="pool"><ellipse cy="5" rx="31" ry="19" fill="#e2528b"/><ellipse rx="31" ry="19" fill="#ff8db8"/><ellipse rx="25" ry="14" fill="#4fc6f2"/><path d="M-16-3q4-3 8 0t8 0M-6 6q4-3 8 0t8 0" fill="none" stroke="#d7f5ff" stroke-width="1.5"/><ellipse cx="14" cy="-3" rx="5" ry="3.5" fill="#ffd83d"/><circle cx="17" cy="-8" r="3" fill="#ffd83d"/><path d="M19-9l4 1-4 1.5z" fill="#f47a1f"/></g>
<g id="deckchair"><path d="M-14 2L20-46M18 2L-12-16" stroke="#8a5f36" stroke-width="3.5" stroke-linecap="round"/><path d="M14-46l10 2Q16 5-15-11l3-8Q8-8 14-46z"/><path d="M19-45Q12-2-13-15" fill="none" stroke="#fff" stroke-width="3"/></g>

<!-- Washing hangs from y = 0, with its middle at x = 0. -->
<g id="sheet"><path d="M-21.5 0h43v50q-11 4-21 0t-22 0z" stroke="#27304a" stroke-opacity=".4"/><path d="M-21 38h42M-21 43h42" stroke="#5a78b8" stroke-opacity=".45" stroke-width="2"/><path d="M-9 2q2 18-1 34M8 2q-2 16 1 34" fill="none" stroke="#27304a" stroke-opacity=".1" stroke-width="2"/><path d="M-18-3v7M18-3v7" stroke="#b9803f" stroke-width="2.5"/></g>
<g id="shirt"><path d="M-8 0h4q4 5 8 0h4l5 10-5 2v18H-8V12l-5-2z" stroke="#27304a" stroke-opacity=".5"/><path d="M0 4v26" stroke="#fff" stroke-dasharray="2 3" stroke-width="1.5"/><path d="M-7-3v6M7-3v6" stroke="#b9803f" stroke-width="2.5"/></g>
<g id="pants"><path d="M-8 0h16l1 19H2L0 10l-2 9h-7z" stroke="#27304a" stroke-opacity=".5"/><path d="M-5 6h0M4 6h0M-5 14h0M5 14h0" stroke="#fff" stroke-width="3" stroke-linecap="round"/><path d="M-6-3v6M6-3v6" stroke="#b9803f" stroke-width="2.5"/></g>
<g id="sock"><path d="M-2 0h7v16q0 4-4 5l-6 1q-4-3 0-6l3-2z" stroke="#27304a" stroke-opacity=".5"/><path d="M-2 4h7M-2 9h7" stroke="#fff" stroke-width="2"/><path d="M1.5-3v6" stroke="#b9803f" stroke-width="2.5"/></g>
<path id="drop" d="M0-8C3-3 5-1 5 2A5 5 0 0 1-5 2C-5-1-3-3 0-8z" stroke="#fff"/>

<!-- People face right. A head's middle is at 0 0, and a leg hangs from its hip. -->
<g id="face"><circle r="11" fill="#f4c7a1" stroke="#7a4a2b" stroke-opacity=".5"/><circle cx="11" cy="2" r="3" fill="#eaa985"/><circle cx="5" cy="-2" r="3.2" fill="#fff"/><circle cx="6" cy="-2" r="1.6" fill="#222"/><path d="M2 6q3 2 6 0" fill="none" stroke="#8a3b2b" stroke-width="1.4"/></g>
<g id="bald"><path d="M-11-3q-3 8 3 11 3-5 1-11z" fill="#8d8d8d"/><path d="M-5-7q4-3 8-2" fill="none" stroke="#fff" stroke-width="2.4" stroke-linecap="round"/></g>
<g id="binoculars"><path d="M-17 0q4-4 6-8 4-11 15-8 6 2 7 8l4 3q-16-3-32 5z" fill="#ffd21f" stroke="#a67c00"/><path d="M5-2l12-7" stroke="#222" stroke-width="6"/><path d="M16-8l3-2" stroke="#8fd6ff" stroke-width="8"/></g>
<g id="frizz" fill="#e8702a"><circle cx="-10" cy="1" r="5"/><circle cx="-11" cy="-7" r="6"/><circle cx="-4" cy="-12" r="6"/><circle cx="5" cy="-12" r="5"/></g>
<g id="curlers"><path d="M-10 6q-5-18 9-19 8 0 11 6-14-2-15 12z" fill="#dcdce6"/><g fill="#ff8fc4" stroke="#b04a80"><circle cx="-11" cy="-5" r="3.2"/><circle cx="-5" cy="-12" r="3.2"/><circle cx="4" cy="-13" r="3.2"/></g></g>
<g id="headscarf"><path d="M11-6Q-2-9-2 11l-9 4 1-7Q-18-12-1-14q9 0 12 8z" fill="#fff3c9" stroke="#a8803a"/><path d="M-8-3h0M-4-10h0M4-10h0M-7 5h0" stroke="#d6336c" stroke-width="3" stroke-linecap="round"/></g>
<g id="bowler"><path d="M-9-7q0-13 9-13t9 13z" fill="#23262f" stroke="#8791a8" stroke-width=".6"/><path d="M-14-7h28" stroke="#23262f" stroke-width="3" stroke-linecap="round"/><path d="M0 7q5-6 10-3 4-1 7 3-9 3-17 0z" fill="#fff" stroke="#999" stroke-width=".6"/></g>
<g id="shades"><path d="M-12-4q0-11 12-10 8 1 17 8z" fill="#6b5b45"/><path d="M-4-3h16v3q-5 5-10 1z" fill="#15151a"/></g>
<g id="leg"><path d="M0 0v16" stroke="#39405a" stroke-width="6" stroke-linecap="round"/><path d="M-1 17h6" stroke="#7a3f26" stroke-width="5" stroke-linecap="round"/></g>
<g id="basket"><path d="M6-32h30l-4 17H10z" fill="#d9a55b" stroke="#8a5f26"/><path d="M8-26h26M9-21h24" stroke="#8a5f26" stroke-dasharray="3 2"/><ellipse cx="21" cy="-32" rx="15" ry="4" fill="#6d4718" stroke="#e8bd78" stroke-width="2"/></g>
<g id="mug"><path d="M0 0h8v9H0z" fill="#fff" stroke="#888"/><path d="M8 2q5 2 0 5M3-2q-2-3 1-6" fill="none" stroke="#888"/></g>
<g id="bubble" fill="#fff"><path d="M-5 12A13 13 0 1 1 5 12l-5 8z" stroke="#27304a" stroke-width="1.5"/></g>
<g id="alarm"><use href="#bubble"/><path d="M0-8v9M0 7v.1" stroke="#e02424" stroke-width="4.5" stroke-linecap="round"/></g>
<g id="whistling"><use href="#bubble"/><path d="M1 5V-8l6 4" fill="none" stroke="#222" stroke-width="2"/><circle cx="-2" cy="5" r="3.6" fill="#222"/></g>
<g id="splash"><path d="M-26-2l-12-24 16 12-2-26 14 22 10-28 10 28 14-22-2 26 16-12-12 24q-26 14-52 0z" fill="#bdeeff" fill-opacity=".85" stroke="#fff"/><text y="-66" text-anchor="middle" font-size="19" font-weight="bold" fill="#fff" stroke="#1668b0" stroke-width="5" paint-order="stroke" transform="rotate(-8)">SPLOSH!</text></g>
<g id="pigeon"><path d="M-20-4l10 2q10-8 20-2-2 12-20 7z" fill="#98a1b3"/><circle cx="11" cy="-5" r="5" fill="#6d7890"/><path d="M15-6l6 2-6 1z" fill="#f4a340"/><circle cx="12" cy="-6" r="1.2" fill="#fff"/><path d="M-7-2l-3-16 14 14z" fill="#d5dae4"/></g>

<!-- The scoreboard. A counter slides a strip of digits, 40 apart, behind a window. -->
<clipPath id="window"><rect x="-10" y="-26" width="20" height="32"/></clipPath>
<g id="digits" font-size="28" font-weight="bold" text-anchor="middle"><text>0</text><text y="40">1</text><text y="80">2</text><text y="120">3</text><text y="160">4</text><text y="200">5</text><text y="240">6</text><text y="280">7</text><text y="320">8</text><text y="360">9</text></g>
<g id="tick"><circle r="6" fill="#22b35b"/><path d="M-3 0l2 3 4-6" fill="none" stroke="#fff" stroke-width="1.8"/></g>
<path id="crown" d="M-13 0l-3-18 9 8 7-12 7 12 9-8-3 18z" fill="#ffd43b"/>

<!-- The star marks the neighbour who's followed. Its middle is at 0 0. -->
<path id="star" d="M0-13l3.5 8.1 8.9.9-6.7 5.9 1.9 8.6L0 6l-7.6 4.5 1.9-8.6-6.7-5.9 8.9-.9z" fill="#ffd43b" stroke="#3d2c00" stroke-width="1.1" stroke-linejoin="round"/>

<path id="ring" d="M14-82C-30-92-52-58-47-26S-10 20 18 12 52-28 44-54 4-92-22-76"/>

<!-- The cup is a gold laundry basket, standing on y = 0. -->
<g id="cup"><path d="M-30-72q-22-2-20 14t26 18M30-72q22-2 20 14t-26 18" fill="none" stroke="#e0a800" stroke-width="6"/><path d="M-34-80h68l-9 48h-50z" fill="#ffd43b"/><path d="M-30-68h60M-28-56h56M-26-44h52" stroke="#c99400" stroke-width="4" stroke-dasharray="8 4"/><path d="M-6-32h12l4 20h-20z" fill="#e0a800"/><rect x="-26" y="-13" width="52" height="13" rx="3" fill="#7d5531"/><use href="#sock" x="14" y="-82" fill="#ff5d5d"/></g>
