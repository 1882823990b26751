import server/scenarios { anonymous }
import ./main { play }
import ./patches
import ./scene_helpers { designer, previewed, producer }

with scenarios

test "a designer can start from the sample game, but only before the first patch" {
  play(() => {
    (dana, pat) = (designer("dana"), producer("pat"))
    expect pat.send(Server.sample.start()) fails e and e.kind is :forbidden
    id = dana.send(Server.sample.start())
    expect anonymous().send(Server.patches.latest()) is none

    _ = pat.send(previewed(pat, id))
    expect anonymous().send(Server.patches.one(1)).patch.notes.size == 11
    expect dana.send(Server.sample.start()) fails e and e.message.contains("its own numbers")
  })
}
