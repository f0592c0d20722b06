# waitreal

Runs a launcher that starts something in the background and exits, works out which descendant is the real program, and waits for that.
