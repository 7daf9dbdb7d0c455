// Values that the tests without a page share.
import ./checkpoint { Place }

// At the usual speed, its leg takes 135 minutes.
pub const takotna = Place { name: "Takotna", previous: "McGrath", miles: 18 }
