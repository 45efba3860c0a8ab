// A plan says which steps an order takes, who does each, and what each relies on.
import server/store
import ./rejection { Rejection }
import ./words { Name }

pub const max_steps = 64

pub type TimeoutSeconds = Int where 1 <= it <= 365 * 24 * 60 * 60
pub type AttemptLimit = Int where 1 <= it <= 100

// A step as staff wrote it.
pub data Definition {
  name: Name,
  service: Name,
  after: List<Name> = [],  // The steps that it relies on.
  is_irreversible: Bool = false,
  timeout: TimeoutSeconds = 60,    // How long its service has to answer a message.
  max_attempts: AttemptLimit = 3,  // How many DOs it can get.
}

// `needs` has the positions of the steps in `definition.after`.
pub data Entry { definition: Definition, needs: List<Size> }

pub type Plan { pub readonly entries: List<Entry> }
  // A step only relies on earlier ones, so steps can't wait for each other in a circle.
  claim every at, entry in @entries {
    every need in entry.needs { need < at }
  }

  // A step needs exactly the steps that staff named.
  claim every entry in @entries {
    entry.needs.size == entry.definition.after.size and every i, need in entry.needs {
      @entries[need].definition.name == entry.definition.after[i]
    }
  }

  // A name stands for one step.
  // allow(slow-guard): a plan has at most 64 steps.
  claim every at, entry in @entries {
    every earlier in 0..at { @entries[earlier].definition.name != entry.definition.name }
  }

pub Plan is store.Row

pub fn Plan.new(definitions: [Definition]) -> Plan {
  claim succeeds == is_well_formed(definitions)
  claim if succeeds {
    result.entries.size == definitions.size
      and every at, entry in result.entries { entry.definition == definitions[at] }
  }

  if definitions.is_empty() { fail Rejection.malformed }
  if definitions.size > max_steps { fail Rejection.too_many_steps }

  var entries = List<Entry>()
  for at, definition in definitions {
    earlier = definitions[..at]
    if position_of(definition.name, earlier) is not none { fail Rejection.duplicate_step }
    needs =
      definition.after.map(name => position_of(name, earlier) else fail Rejection.unknown_step)
    entries.push(Entry { definition, needs })
  }

  Plan { entries }
}

// A service that has no token can't call in, so an order that needs it couldn't finish.
pub fn Plan.check_services(self, with_tokens: Set<Name>) {
  claim succeeds == every entry in @entries { with_tokens.has(entry.definition.service) }

  if not @entries.all(entry => with_tokens.has(entry.definition.service)) {
    fail Rejection.unknown_service
  }
}

// There are 1 to 64 steps, each has a name of its own, and each comes after the ones that it names.
pub spec fn is_well_formed(definitions: [Definition]) -> Bool {
  1 <= definitions.size <= 64 and every at, definition in definitions {
    not is_named_before(definitions, at, definition.name)
      and every name in definition.after { is_named_before(definitions, at, name) }
  }
}

spec fn is_named_before(definitions: [Definition], at: Int, name: Name) -> Bool {
  any earlier, definition in definitions { earlier < at and definition.name == name }
}

fn position_of(name: Name, definitions: [Definition]) -> Size? {
  definitions.find_where(definition => definition.name == name)
}
