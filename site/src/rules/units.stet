// The rules count in small whole units, and people read these.

pub type Seconds = Decimal(3)
pub type Tenths = Decimal(1)
pub type Hundredths = Decimal(2)

pub fn seconds(ms: Int) -> Seconds { Seconds.units(ms) }
pub fn meters(height: Int) -> Tenths { Tenths.units(height) }
pub fn meters_a_second(speed: Int) -> Tenths { Tenths.units(speed) }
pub fn liters_a_minute(flow: Int) -> Tenths { Tenths.units(flow) }

expect "{seconds(1050)} {meters(80)} {liters_a_minute(991)}" == "1.050 8.0 99.1"
