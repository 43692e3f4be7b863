// Which part of the page is showing.
pub type Screen = town | my_towns | editor

pub var current = Screen.town

pub fn show(screen: Screen) { @current = screen }
