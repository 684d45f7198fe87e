import json { Json }
import sql { Row }

// A kind of work. It names both what an artisan does and a stage of an order line.
pub type Craft = carving | inlay | polishing
pub Craft is Json
pub Craft is Row
