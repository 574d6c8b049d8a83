// A moderator's remark, from the verdict's form to the screens that show it.
import server/scenarios { TestClient, kill, start }
import ./case_log
import ./main { play }
import ./team { Team, judge, queued }

with scenarios

// Each verdict in a case's record, as its moderator's name and their remark.
pub fn remarks_in(reader: TestClient, case_id: Str) -> List<(Text, Text?)> {
  reader.send(Server.case_log.one(case_id)).verdicts.map(it => (it.name, it.remark))
}

test "a remark is saved as it was typed, and a blank one counts as none" {
  play(() => {
    team = Team()
    for typed in ["", "   ", "\n\t\u{200B}", " ".repeat(281)] {
      id = team.open_third_case("Rude").id
      judge(team.mo, id, :keep, typed)
      judge(team.nia, id, :keep, " Just\n\nblunt. ")
      expect remarks_in(team.lead, id) == [("Mo", none), ("Nia", " Just\n\nblunt. ")]
    }
  })
}

test "the server refuses a verdict whose remark has over 280 characters" {
  play(() => {
    team = Team()
    id = team.open_case("Rude").id
    letter = each("a", "é", "😀")
    body = `{"id":"` + id + `","choice":"remove","remark":"` + letter.repeat(281) + `"}`
    reply = team.mo.post("/_calls/reviews/give_verdict", body)
    expect reply.status() == 400 and reply.contains("up to 280 characters")
    expect queued(team.mo) == ["Rude"]
    judge(team.mo, id, :remove, letter.repeat(280))
    expect remarks_in(team.lead, id) == [("Mo", letter.repeat(280))]
  })
}

test "a remark can't be added to a verdict later, and a sealed one outlasts a restart" {
  play(() => {
    team = Team()
    (single, double) = (team.decided_case("Rude", :keep).id, team.open_third_case("Blunt").id)
    judge(team.mo, double, :keep, "First.")
    for id in [single, double] {
      expect judge(team.mo, id, :keep, "Later.") fails e and e.kind is :forbidden
    }

    kill()
    start([])
    judge(team.nia, double, :keep)
    expect remarks_in(team.lead, single) == [("Mo", none)]
    expect remarks_in(team.lead, double) == [("Mo", "First."), ("Nia", none)]
  })
}
