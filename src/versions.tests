import codec
import server/scenarios { TestClient, kill, start }
import ./accounts { sign_up }
import ./database { send_directly }
import ./lab { Lab, new_lab }
import ./main { with_server }
import ./proposals { approval, new_proposal, publish }
import ./teams { new_member, new_team }
import ./vocabularies { new_vocabulary }

with scenarios

// Downloads a version, checks its ranks and tokens, and returns its merges as in "t+h th+e".
pub fn downloaded(client: TestClient, vocabulary: Str, number: Int) -> Text {
  lines =
    client.get("{vocabulary}/versions/{number}/merges.csv").body.lines().map(line => Text(line))
  expect lines[0] == "rank,left,right,token"

  var words = List<Text>()
  for rank, line in lines[1..] {
    cells = line.split(',').list()
    expect cells[0] == "{rank}" and cells[3] == "{cells[1]}{cells[2]}"
    words.push("{letters(cells[1])}+{letters(cells[2])}")
  }

  words.join(" ")
}

fn letters(hex: Str) -> Text {
  (codec.from_hex(hex) else panic("a token is in hex")).utf8_lossy()
}

test "a version downloads as exactly this file, whatever its bytes" {
  with_server(() => {
    Lab { ann, vocabulary, .. } = new_lab()
    _ = ann.post(
      "{vocabulary}/proposals",
      `{"merges":[{"left":"00","right":"FF"},{"left":"2c","right":"00ff"}]}`,
    )
    _ = approval(ann, "{vocabulary}/proposals/1")

    file = ann.get("{vocabulary}/versions/1/merges.csv")
    expect file.body == "rank,left,right,token\r\n0,00,ff,00ff\r\n1,2c,00ff,2c00ff\r\n"
    expect file.header("content-type") == "text/csv; charset=utf-8"
    expect file.header("content-disposition").contains("english-v1.csv")
  })
}

test "a version stays as it was after later ones and a restart, and only published ones exist" {
  with_server(() => {
    Lab { ann, team, vocabulary } = new_lab("t+h")
    _ = publish(ann, new_vocabulary(ann, team, "french"), "l+e")
    _ = publish(ann, vocabulary, "th+e i+n")
    kill()
    start([])

    expect downloaded(ann, vocabulary, 1) == "t+h"
    expect downloaded(ann, vocabulary, 2) == "t+h th+e i+n"
    for number in [-1, 0, 3] {
      expect ann.get("{vocabulary}/versions/{number}/merges.csv").status() == 404
    }
  })
}

test "a version names its proposer and its approver" {
  with_server(() => {
    Lab { ann, team, vocabulary } = new_lab()
    bo = new_member(ann, team, "bo", "researcher")
    _ = approval(ann, new_proposal(bo, vocabulary, "t+h"))

    version = ann.get("{vocabulary}/versions/1")
    expect version.text_at("author") == "bo" and version.text_at("approved_by") == "ann"
    expect version.int_at("proposal") == 1 and version.text_at("note") == "bo's idea"
    expect ann.get("{vocabulary}/versions").json_at("items") == "[{version.body}]"
    expect ann.get("{team}/vocabularies/french/versions").status() == 404
  })
}

test "two teams' vocabularies of one name have their own tables" {
  with_server(() => {
    (ann, bo) = (sign_up("ann"), sign_up("bo"))
    (anns, bos) = (new_vocabulary(ann, new_team(ann)), new_vocabulary(bo, new_team(bo)))
    expect publish(ann, anns, "t+h") == 1 and publish(bo, bos, "i+n") == 1
    expect downloaded(ann, anns, 1) == "t+h" and downloaded(bo, bos, 1) == "i+n"
    expect bo.get("{anns}/versions/1/merges.csv").status() == 404
  })
}

test "a table that breaks the rules isn't downloaded, if another program has published one" {
  with_server(() => {
    Lab { ann, vocabulary, .. } = new_lab("t+h")

    // Version 2 adds in+g, whose input doesn't exist, or a second t+h.
    (left, right) = each(("696e", "67"), ("74", "68"))
    send_directly("""
      with head as (update vocabulary set latest_version = 2),
        added as (insert into merge select team, name, 1, {left}, {right}, 2 from vocabulary)
      insert into version (team, vocabulary, number, merge_count, added, retracted, author, note)
      select team, vocabulary, 2, 2, 1, 0, author, '' from version
      """)

    expect ann.get("{vocabulary}/versions/2").int_at("merge_count") == 2
    expect ann.get("{vocabulary}/versions/2/merges.csv").status() == 500
    expect downloaded(ann, vocabulary, 1) == "t+h"
  })
}
