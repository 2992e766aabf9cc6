// Explains why no costs fit some measurements.
import ./builds { Build }

// Measurements that no additive model explains. No costs fit all of the builds in any one group.
pub data Conflict { groups: List<List<Build>> }

pub Conflict is Shown {
  fn text(self) -> Text {
    @groups.map(group => "these builds conflict: {describe(group)}").join("; ")
  }
}

fn describe(group: [Build]) -> Text { group.map(build => "{build}").join(", ") }
