// What a reporter can say that a sample is written in. README.md says which suits which files.
pub type Format = braces | indented | tags
