// The versions of one vocabulary. A ledger lists merges, each with the versions that added and
// retracted it, and a version's table is the merges that were in force then. One that's loaded for
// a change leaves out those that were already retracted, so it has no earlier version whole.
part proofs/ledger

import sql { Row }
import ./merges {
  Fault, LostMerge, Merge, all_but, bytes_made_by, depends_on, first_fault, first_unmade, is_among,
  is_built_from_any, is_dependent, is_sound, lost_with, makes, sound_without, without,
}
import ./tokens { Token }

pub data Entry { merge: Merge, added_in: Int, retracted_in: Int? = none }
pub Entry is Row

pub spec fn is_in_force(entry: Entry, version: Int) -> Bool {
  match entry.retracted_in {
    some(retracted) => entry.added_in <= version < retracted
    none => entry.added_in <= version
  }
}

pub fn Entry.is_in(self, version: Int) -> Bool {
  claim result == is_in_force(self, version)

  @added_in <= version and not (@retracted_in is some(retracted) and retracted <= version)
}

pub fn Entry.is_settled_by(self, version: Int) -> Bool {
  @added_in <= version and not (@retracted_in is some(retracted) and retracted > version)
}

pub spec fn table_of(entries: [Entry], version: Int) -> [Merge] {
  entries.filter(entry => is_in_force(entry, version)).map(entry => entry.merge)
}

// Returns a version's merges, in order of rank.
pub fn table_at(entries: [Entry], version: Int) -> List<Merge> {
  claim result == table_of(entries, version)

  entries.filter(entry => entry.is_in(version)).map(entry => entry.merge)
}

// Versions are numbered from 1, and `latest` is 0 until one is published.
pub type Ledger { pub readonly latest: Int = 0, pub readonly entries: List<Entry> = [] }
  claim every entry in @entries { entry.is_settled_by(@latest) }
  claim is_sound(table_of(@entries, @latest))

  // A published version never changes.
  claim every method {
    every version: Int {
      if version <= old @latest {
        table_of(@entries, version) == table_of(old @entries, version)
      }
    }
  }

  // History isn't rewritten. An entry stays, and so do the versions that it names.
  claim every method {
    @entries.size >= (old @entries).size and every at, was in old @entries {
      @entries[at].merge == was.merge
        and @entries[at].added_in == was.added_in
        and (was.retracted_in is none or @entries[at].retracted_in == was.retracted_in)
    }
  }

pub spec fn Ledger.current(self) -> [Merge] { table_of(@entries, @latest) }

// Returns the ledger that has these entries, or none if they break its rules.
pub fn Ledger.of(latest: Int, take entries: List<Entry>) -> Ledger? {
  claim (result is not none)
    == (is_sound(table_of(old entries, latest))
      and every entry in old entries { entry.is_settled_by(latest) })
  claim if result is some(ledger) { ledger.latest == latest and ledger.entries == old entries }

  if not entries.all(entry => entry.is_settled_by(latest)) { return none }
  if first_fault(table_at(entries, latest)) is not none { return none }
  Ledger { latest, entries }
}

pub fn Ledger.merge_count(self) -> Int {
  claim result == @current().size

  @entries.count(entry => entry.is_in(@latest))
}

// Returns the table that the next version would have, with `added` in place of `retracted`.
pub fn Ledger.table_after(self, retracted: [Merge], added: [Merge]) -> List<Merge> {
  claim result == all_but(@current(), retracted) + added

  gone = Set.of(retracted)
  var table = table_at(@entries, @latest)
  table.retain(merge => not gone.has(merge))
  table.extend(added)
  table
}

// Returns what would be wrong with that table.
pub fn Ledger.fault_with(self, retracted: [Merge], added: [Merge]) -> Fault? {
  claim (result is none) == is_sound(all_but(@current(), retracted) + added)

  first_fault(@table_after(retracted, added))
}

// Publishes a version in which the retracted merges are gone, the rest keep their order and the
// added ones take the next ranks, or fails with a Fault.
pub fn Ledger.replace(edit self, retracted: [Merge], added: [Merge]) {
  spec wanted = all_but((old self).current(), retracted) + added
  claim succeeds == is_sound(wanted)
  claim if succeeds { @latest == old @latest + 1 and @current() == wanted }
  claim if fails { identical(self, old self) }

  if @fault_with(retracted, added) is some(fault) { fail fault }

  version = @latest + 1
  new_entries = added.map(merge => Entry { merge, added_in: version })
  mark_retracted(edit @entries, @latest, retracted)
  proof appending(@entries, @latest, added, new_entries)
  @entries.append(new_entries)
  @latest = version
}

// Has the next version retract these merges of the latest one.
fn mark_retracted(edit entries: List<Entry>, latest: Int, retracted: [Merge]) {
  proved require every entry in entries { entry.is_settled_by(latest) }
  claim is_marked(old entries, latest, merge => retracted.has(merge), entries)
  claim table_of(entries, latest + 1) == all_but(table_of(old entries, latest), retracted)
  claim every version: Int {
    if version <= latest { table_of(entries, version) == table_of(old entries, version) }
  }

  gone = Set.of(retracted)
  for edit entry in entries {
    if entry.is_in(latest) and gone.has(entry.merge) { entry.retracted_in = latest + 1 }
  }

  proof marking(old entries, latest, merge => retracted.has(merge), entries)
}

// Why some merges can't be retracted. `not_in_table` has the index of the first token that no merge
// makes.
pub type Refusal = not_in_table(Size) | has_dependents(List<LostMerge>)

// Returns what a retraction of the named tokens would take out of the latest version, or fails with
// a Refusal. Direct and proposed retractions both go by this.
pub fn Ledger.plan_retraction(self, named: [Token], with_dependents: Bool) -> List<LostMerge> {
  spec table = @current()
  spec dependents = table.filter(merge => is_dependent(table, merge, named))
  spec are_made = every token in named { makes(table, token.bytes) }
  claim succeeds == (are_made and (with_dependents or dependents.is_empty()))
  claim if succeeds {
    result.map(each => each.merge)
      == table.filter(merge => is_built_from_any(table, bytes_made_by(merge), named))
  }

  claim if succeeds {
    every each in result {
      table.get(each.rank) == some(each.merge)
        and each.is_named == is_among(bytes_made_by(each.merge), named)
    }
  }

  // Nobody loses a merge that they didn't name unless they asked to.
  claim if succeeds and not with_dependents {
    every each in result { each.is_named }
  }

  claim (fails :not_in_table(_)) == not are_made
  claim if fails :not_in_table(at) {
    at < named.size
      and not makes(table, named[at].bytes)
      and every token in named[..at] { makes(table, token.bytes) }
  }

  claim if fails :has_dependents(listed) {
    listed.map(each => each.merge) == dependents
      and every each in listed { table.get(each.rank) == some(each.merge) }
  }

  if named.is_empty() { return [] }

  current = table_at(@entries, @latest)
  if first_unmade(current, named) is some(at) { fail Refusal.not_in_table(at) }

  lost = lost_with(current, named)
  if with_dependents or lost.all(each => each.is_named) { return lost }
  fail Refusal.has_dependents(lost.filter(each => not each.is_named))
}

// Publishes a version without the merge that makes `token`, or fails with a Refusal. The merges
// that are left move down to fill the ranks.
pub fn Ledger.retract(edit self, token: Token, with_dependents: Bool) {
  spec was = (old self).current()
  claim succeeds
    == (makes(was, token.bytes)
      and (with_dependents or every merge in was { not depends_on(was, merge, token.bytes) }))
  claim if succeeds {
    @latest == old @latest + 1 and @current() == without(was, token.bytes)
  }

  claim if fails { identical(self, old self) }

  // Nobody loses a second merge unless they asked to.
  claim if succeeds and not with_dependents {
    every merge in was { bytes_made_by(merge) == token.bytes or @current().has(merge) }
  }

  lost = @plan_retraction([token], with_dependents).map(each => each.merge)
  prove all_but(was, lost) == without(was, token.bytes)
  proof sound_without(was, token.bytes)
  mark_retracted(edit @entries, @latest, lost)
  @latest += 1
}
