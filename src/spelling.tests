expect quote("é\x1b\u{9b}\u{202e}") == `"é\u001b\u009b\u202e"`
expect quote("\u{10fe80}") == `"\udbff\ude80"`

expect sql_habit("null") is none
