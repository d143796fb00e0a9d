// A figure and its unit, with a space between them at which a line can't break.

pub fn mm(figure: Int) -> Text { joined(figure, "mm") }
pub fn hours(figure: Int) -> Text { joined(figure, "h") }
pub fn minutes(figure: Int) -> Text { joined(figure, "min") }
pub fn degrees(figure: Int) -> Text { joined(figure, "°C") }

fn joined(figure: Int, unit: Str) -> Text { "{figure}\u{a0}{unit}" }
