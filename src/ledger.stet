// Every version of one vocabulary. The ledger lists each merge that was ever published, with the
// versions that added and retracted it. A version's table is the merges that were in force then.
import sql { Row }
import ./merges { Fault, Merge, first_fault, is_sound }

pub data Entry { merge: Merge, added_in: Int, retracted_in: Int? = none }
pub Entry is Row

pub spec fn is_in_force(entry: Entry, version: Int) -> Bool {
  match entry.retracted_in {
    some(retracted) => entry.added_in <= version < retracted
    none => entry.added_in <= version
  }
}

fn Entry.is_in(self, version: Int) -> Bool {
  claim result == is_in_force(self, version)

  @added_in <= version and not (@retracted_in is some(retracted) and retracted <= version)
}

fn Entry.is_settled_by(self, version: Int) -> Bool {
  @added_in <= version and not (@retracted_in is some(retracted) and retracted > version)
}

pub spec fn table_of(entries: [Entry], version: Int) -> [Merge] {
  entries.filter(entry => is_in_force(entry, version)).map(entry => entry.merge)
}

// Returns a version's merges, in order of rank.
pub fn table_at(entries: [Entry], version: Int) -> List<Merge> {
  claim result == table_of(entries, version)

  entries.filter(entry => entry.is_in(version)).map(entry => entry.merge)
}

// Versions are numbered from 1, and `latest` is 0 until one is published.
pub type Ledger { pub readonly latest: Int = 0, pub readonly entries: List<Entry> = [] }
  claim every entry in @entries { entry.is_settled_by(@latest) }
  claim is_sound(table_of(@entries, @latest))

  // A published version never changes.
  claim every method {
    every version: Int {
      if version <= old @latest {
        table_of(@entries, version) == table_of(old @entries, version)
      }
    }
  }

pub spec fn Ledger.current(self) -> [Merge] { table_of(@entries, @latest) }

// Returns the ledger that has these entries, or none if they break its rules.
pub fn Ledger.of(latest: Int, take entries: List<Entry>) -> Ledger? {
  claim if result is some(ledger) { ledger.latest == latest and ledger.entries == old entries }

  if not entries.all(entry => entry.is_settled_by(latest)) { return none }
  if first_fault(table_at(entries, latest)) is not none { return none }
  Ledger { latest, entries }
}

// Returns what would be wrong with the latest table, if these merges took its next ranks.
pub fn Ledger.fault_with(self, added: [Merge]) -> Fault? {
  claim (result is none) == is_sound(@current() + added)

  var table = table_at(@entries, @latest)
  table.extend(added)
  first_fault(table)
}

// Publishes a version in which these merges take the next ranks, or fails with a Fault.
pub fn Ledger.add(edit self, added: [Merge]) {
  claim succeeds == is_sound((old self).current() + added)
  claim if succeeds {
    @latest == old @latest + 1 and @current() == (old self).current() + added
  }

  claim if fails { identical(self, old self) }

  if @fault_with(added) is some(fault) { fail fault }

  version = @latest + 1
  new_entries = added.map(merge => Entry { merge, added_in: version })
  proof appending(@entries, @latest, added, new_entries)
  @entries.append(new_entries)
  @latest = version
}

// ## Lemmas

proof fn appending(entries: [Entry], latest: Int, added: [Merge], new_entries: [Entry]) {
  require every entry in entries { entry.is_settled_by(latest) }
  require new_entries.size == added.size
  require every at, entry in new_entries {
    entry.merge == added[at] and entry.added_in == latest + 1 and entry.retracted_in is none
  }

  claim table_of(entries + new_entries, latest + 1) == table_of(entries, latest) + added
  claim every version: Int {
    if version <= latest {
      table_of(entries + new_entries, version) == table_of(entries, version)
    }
  }
}
