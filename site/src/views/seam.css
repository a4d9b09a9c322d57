svg { --corners: 6px; }
