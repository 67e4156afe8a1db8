
369014781 67578 97 2 6848
