// Taps on buttons.
