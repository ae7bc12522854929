// The plant that's being played.
import ./rules/attempt { Attempt }
import ./rules/nursery

pub var attempt = Attempt(nursery.grow(:medium, 46))
