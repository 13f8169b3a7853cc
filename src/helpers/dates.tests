// The days of 2027. A scene starts on March 1, at nine in the morning.
import time { Date }

pub fn january(day: Int) -> Date { Date.of(2027, 1, day) else panic("there's no such day") }

pub fn february(day: Int) -> Date { Date.of(2027, 2, day) else panic("there's no such day") }

pub fn march(day: Int) -> Date { Date.of(2027, 3, day) else panic("there's no such day") }
