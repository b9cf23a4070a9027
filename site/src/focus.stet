// What the reader is looking at.
import ./calendar { Month, Period }

pub var period = Month.april.period()

pub fn show(chosen: Period) { @period = chosen }
