// The team that most scenes begin with.
import server/scenarios { TestClient }
import ./accounts { sign_up }
import ./proposals { approval, new_proposal, publish }
import ./teams { new_member, new_team }
import ./vocabularies { new_vocabulary }

// `ann` owns the team. The other two fields are paths.
pub data Lab { ann: TestClient, team: Text, vocabulary: Text }

// `table` is the vocabulary's first version, as in "t+h th+e". If it's left out, there's none yet.
pub fn new_lab(table: Str = "", name: Str = "english") -> Lab {
  ann = sign_up("ann")
  team = new_team(ann)
  vocabulary = new_vocabulary(ann, team, name)
  if not table.is_empty() { _ = publish(ann, vocabulary, table) }
  Lab { ann, team, vocabulary }
}

// Also returns bob, a researcher. Its first version is t+h th+e i+n, from his proposal.
pub fn new_lab_with_bob(name: Str = "english") -> (Lab, TestClient) {
  lab = new_lab(name: name)
  bob = new_member(lab.ann, lab.team, "bob", "researcher")
  expect approval(lab.ann, new_proposal(bob, lab.vocabulary, "t+h th+e i+n")).status() == 201
  (lab, bob)
}
