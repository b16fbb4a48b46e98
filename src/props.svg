<linearGradient id="sky" x2="0" y2="1"><stop stop-color="#5db4ee"/><stop offset="1" stop-color="#d6f0ff"/></linearGradient>
<pattern id="bricks" width="24" height="14" patternUnits="userSpaceOnUse"><path d="M0 .5h24M0 7.5h24M6 0v7M18 7v7" stroke="#fff" stroke-opacity=".16"/></pattern>
<pattern id="mown" width="40" height="56" patternUnits="userSpaceOnUse"><rect width="40" height="56" fill="#74b955"/><rect width="40" height="28" fill="#7fc45f"/></pattern>
<pattern id="rain" width="110" height="130" patternUnits="userSpaceOnUse" patternTransform="scale(.7)"><path d="M6 4l8 20M52 18l8 20M88 2l8 20M28 48l8 20M74 60l8 20M8 90l8 20M48 100l8 20M96 84l8 20" stroke="#eaf6ff" stroke-opacity=".85" stroke-width="2.2" stroke-linecap="round"/></pattern>

<!-- The parts of a prop that have no fill of their own take the tint that it's used with. -->
<!-- A house stands on y = 0, and its door is at x = 42. -->
<g id="house">
  <rect x="128" y="-168" width="22" height="30" fill="#9c4f3b"/><path d="M131-168v-9h6v9M141-168v-9h6v9" fill="#d98e5f"/>
  <rect y="-150" width="180" height="34" fill="#566074"/><path d="M0-139h180M0-128h180" stroke="#464f61"/>
  <rect y="-116" width="180" height="116" fill="#bd6a4f"/><rect y="-116" width="180" height="116" fill="url(#bricks)"/>
  <path d="M0-116h180M179-116V0" stroke="#3c4252" stroke-width="4"/>
  <rect x="22" y="-70" width="40" height="70" fill="#f6efe2"/><rect x="25" y="-67" width="34" height="67"/>
  <rect x="31" y="-60" width="22" height="20" fill="#d9f1fb"/><circle cx="54" cy="-30" r="2.2" fill="#ffe08a"/>
  <rect x="26" y="-106" width="32" height="24" fill="#bfe0f0" stroke="#f6efe2" stroke-width="3"/><path d="M42-106v24" stroke="#f6efe2" stroke-width="2"/>
  <rect x="90" y="-82" width="66" height="52" fill="#ffe9a8" stroke="#f6efe2" stroke-width="4"/>
  <path d="M92-80h15q-2 26-15 36zM154-80h-15q2 26 15 36z"/><rect x="85" y="-30" width="76" height="5" fill="#e4dac6"/>
  <rect width="180" height="20" fill="#cfc7b6"/><path d="M30 0v20M60 0v20M90 0v20M120 0v20M150 0v20M0 20h180" stroke="#b3aa97"/>
</g>
<g id="fence"><path d="M0-12V280" stroke="#2c5a24" stroke-opacity=".25" stroke-width="12"/><path d="M0-12V280" stroke="#a9784a" stroke-width="5"/><path d="M0-14V280" stroke="#7d5531" stroke-width="9" stroke-dasharray="9 31"/></g>
<g id="gnome"><path d="M-5 0l1-9h8l1 9z" fill="#3767c4"/><circle cy="-11" r="4" fill="#f7cfa8"/><path d="M-4-10l4 8 4-8z" fill="#fff"/><path d="M-5-13l5-12 5 12z" fill="#e23b32"/></g>
<g id="flowers"><path d="M-8 0v-9M0 0v-13M8 0v-8" stroke="#2f7a2c" stroke-width="2"/><circle cx="-8" cy="-10" r="3.5" fill="#ffd83d"/><circle cy="-14" r="4" fill="#ff7fa8"/><circle cx="8" cy="-9" r="3.5" fill="#fff"/></g>
<g id="pool"><ellipse cy="5" rx="31" ry="19" fill="#e2528b"/><ellipse rx="31" ry="19" fill="#ff8db8"/><ellipse rx="25" ry="14" fill="#4fc6f2"/><path d="M-16-3q4-3 8 0t8 0M-6 6q4-3 8 0t8 0" fill="none" stroke="#d7f5ff" stroke-width="1.5"/><ellipse cx="14" cy="-3" rx="5" ry="3.5" fill="#ffd83d"/><circle cx="17" cy="-8" r="3" fill="#ffd83d"/><path d="M19-9l4 1-4 1.5z" fill="#f47a1f"/></g>
<g id="deckchair"><path d="M-14 2L20-46M18 2L-12-16" stroke="#8a5f36" stroke-width="3.5" stroke-linecap="round"/><path d="M14-46l10 2Q16 5-15-11l3-8Q8-8 14-46z"/><path d="M19-45Q12-2-13-15" fill="none" stroke="#fff" stroke-width="3"/></g>
