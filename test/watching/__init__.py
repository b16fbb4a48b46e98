"""What the scripts in test/ use to watch a film as a viewer would. It shares no code with the
program."""
