
579351187 7086 7 4 6312
