import ../rules/flight { Flight }
import ../rules/review { Review }
import ../rules/sample

pub var plan = sample.plan()
pub live flight = Flight(@plan)
pub live review = Review(@flight)
pub live seconds = @plan.seconds()
