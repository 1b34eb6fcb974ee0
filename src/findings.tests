import server/scenarios { anonymous, kill, start }
import ./account { joined }
import ./lab { busy_lab, png }
import ./main { play }

with scenarios

pub fn picture(bytes: [u8] = png()) -> Upload<10_000_000> {
  Upload { client_file_name: "face.png", client_content_type: "image/png", bytes }
}

test "a photo outlasts a restart, and only the lab and the client can fetch it" {
  play(() => {
    lab = busy_lab()
    lab.run(0, 0)
    lab.ann.send(Server.findings.add(lab.id, 0, "Pits", picture()))
    kill()
    start([])
    address = "/photos/{lab.id}/4"
    expect lab.cy.get(address).bytes() == png() and lab.ann.get(address).status() == 200
    expect joined("di").get(address).status() == 404 and anonymous().get(address).status() == 401
    expect lab.cy.get("/photos/{lab.id}/3").status() == 404
  })
}

test "a file that only claims to be a picture is refused, and a client adds no findings" {
  play(() => {
    lab = busy_lab()
    lab.run(0, 0)
    expect lab.ann.send(Server.findings.add(lab.id, 0, "Pits", picture("<script>"))) fails e
      and e.message.starts_with("Choose a picture")
    expect lab.cy.send(Server.findings.add(lab.id, 0, "Not our fault")) fails e
      and e.kind is :forbidden
  })
}

test "a photo may be larger than any other request" {
  set_time_limit(2m)
  play(() => {
    lab = busy_lab()
    lab.run(0, 0)
    large = png() + List.filled(3_000_000, u8(0))
    lab.ann.send(Server.findings.add(lab.id, 0, "Pits", picture(large)))
    expect lab.file().log[4].has_photo
  })
}
