// What contractors charge for.
import json { Json }
import sql { Row }

pub type Kind = estimate | bill
pub Kind is Json
pub Kind is Row

pub type Work = repair | replacement
pub Work is Json
pub Work is Row
