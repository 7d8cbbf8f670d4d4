// How the pages of the notices are laid out. Blank lines don't count.
pub data Layout { heading_lines: Size = 1, footer_lines: Size = 0 }
