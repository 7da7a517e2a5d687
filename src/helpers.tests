import ./score { Points }

pub fn points(text: Str) -> Points { Points.read(text) else panic("that's not a number") }
