// Each class's stocking targets, which a lead can change.
import json { Json }
import sql { Row }
import server/db { Tx }
import server/verbs { Verbs }
import ./access { Lead, User }
import ./classes { Class }

pub fn add_routes(edit router: access.Router) {
  router.query("GET /targets", list)
  router.change("PUT /targets/:class", set_target)
}

pub type Tenths = Decimal(1)
pub type ServiceLevel = Tenths where 0 <= it <= 100
pub type WeeksOfCover = Tenths where 0 <= it <= 999

// The percentage of demand to meet from stock, and how many weeks of demand to hold.
pub data Target is Json, Row { service_level: ServiceLevel, weeks_of_cover: WeeksOfCover }
pub data ClassTarget is Json, Row { class: Class, target: Target }

// Returns all nine, in the order of Class.
pub fn of_each_class(edit tx: Tx) -> List<ClassTarget> {
  tx.all<ClassTarget>("select * from {access.targets()}").sorted_by(each => Int(each.class))
}

data Listed is Json { items: List<ClassTarget> }

fn list(_: User, edit tx: Tx) -> Listed { Listed { items: of_each_class(edit tx) } }

fn set_target(lead: Lead, edit tx: Tx, class: Class, target: Target) {
  tx.must_change("""
    update {access.targets_for_lead(lead)}
    set service_level = {target.service_level}, weeks_of_cover = {target.weeks_of_cover}
    where class = {class}
    """)
}
