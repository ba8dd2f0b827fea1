import calls { ExportCall }
import test_tabs { css }
import server/scenarios { TestClient, anonymous, wait }
import ./main { play }
import ./scenes {
  accountant, add_owner, attach, attaching, complain, december, file_of, manager, pdf, settling,
  sign, voiding,
}

with scenarios

test "a location manager attaches a file to a visit, and removes it" with test_tabs {
  play(() => {
    leo = manager("leo")
    tab = leo.open_tab("/owners/{add_owner(leo, "Ada Finch")}")
    tab.add_file("survey.pdf", "application/pdf", pdf)
    tab.type(css("input[type=file]"), "survey.pdf")
    wait(3s)
    expect leo.get(tab.attribute("survey.pdf", "href") else "").body == pdf
    tab.click("Remove survey.pdf")
    tab.click("Remove")
    expect not tab.is_visible("survey.pdf")
  })
}

test "a complaint's photos are shown by name, and each opens as it was attached" with test_tabs {
  play(() => {
    leo = manager("leo")
    id = add_owner(leo, "Ada Finch")
    complain(leo, id, december(2))
    photos: List<Text> = List.filled_by(12, i => "GIF89a, of floorboard {i}.")
    for i, photo in photos { leo.send(attaching(id, 1, photo, "floor-{i}.gif")) }

    tab = leo.open_tab("/owners/{id}")
    expect tab.count(css("[src*='/files/']")) == 0
    for i, photo in photos {
      expect leo.get(tab.attribute("floor-{i}.gif", "href") else "").body == photo
    }
  })
}

test "a release's scan is only for accountants, since it may show an amount" {
  play(() => {
    (ana, leo) = (accountant(), manager("leo"))
    id = add_owner(leo, "Ada Finch")
    sign(ana, id, december(2))
    scan = attach(ana, id, 1)
    expect [copy ana, copy leo, anonymous()].map(it => it.get("/files/{id}/{scan}").status())
      == [200, 404, 401]
    expect file_of(ana, id).lines.map(line => line.files.size) == [0, 1]
    expect file_of(leo, id).lines.map(line => (line.may_attach, line.files.size))
      == [(true, 0), (false, 0)]
    expect attach(leo, id, 1) fails e and e.kind is :forbidden
    expect leo.send(Server.attachments.remove(id, scan)) fails e and e.kind is :not_found
  })
}

test "a file can be removed by an accountant, but not by another location manager" {
  play(() => {
    (leo, mia) = (manager("leo"), manager("mia"))
    id = add_owner(leo, "Ada Finch")
    removing = Server.attachments.remove(id, attach(leo, id, 0))
    expect not file_of(mia, id).lines[0].files[0].may_remove
    expect mia.send(removing) fails e and e.kind is :forbidden
    accountant().send(removing)
  })
}

test "once a complaint has had a settlement, only an accountant can remove its files"
    with test_tabs {
  play(() => {
    (ana, leo) = (accountant(), manager("leo"))
    id = add_owner(leo, "Ada Finch")
    complain(leo, id, december(2))
    for name in ["blurred.gif", "floor.gif"] {
      leo.send(attaching(id, 1, "GIF89a, of a floor", name))
    }

    tab = leo.open_tab("/owners/{id}")
    tab.click("Remove blurred.gif")
    tab.click("Remove")
    [photo] = file_of(leo, id).lines[1].files else panic("one should be left")
    removing = Server.attachments.remove(id, photo.id)

    ana.send(settling(ana, id, 1, 450.00))
    if each(false, true) { ana.send(voiding(ana, id, 2, "Mistyped")) }
    expect leo.send(removing) fails e and e.kind is :forbidden
    wait(3s)
    expect tab.is_visible("floor.gif") and not tab.is_visible("Remove floor.gif")
    ana.send(removing)
    expect file_of(leo, id).lines[1].files.is_empty()
  })
}

test "after a settlement, a manager can attach more, and can still remove other entries' files" {
  play(() => {
    (ana, leo) = (accountant(), manager("leo"))
    id = add_owner(leo, "Ada Finch")
    for day in [2, 3] { complain(leo, id, december(day)) }
    ana.send(settling(ana, id, 1, 450.00))
    expect leo.send(Server.attachments.remove(id, attach(leo, id, 1))) fails e
      and e.message.contains("has had a settlement")
    for other in [0, 2] {
      leo.send(Server.attachments.remove(id, attach(leo, id, other)))
    }
  })
}

test "only a picture or a PDF can be attached, and not to a voided entry" {
  play(() => {
    ana = accountant()
    id = add_owner(ana, "Ada Finch")
    expect attach(ana, id, 0, "<script></script>") fails e and e.message.contains("a PDF")
    ana.send(voiding(ana, id, 0, "Wrong day"))
    expect attach(ana, id, 0) fails e and e.message == "That entry has been voided."
  })
}

// What a browser would call the file, if it was attached under this name.
fn downloaded_as(name: Str, contents: Str) -> Text {
  ana = accountant()
  id = add_owner(ana, "Ada Finch")
  ana.send(attaching(id, 0, contents, name))
  reply = ana.get("/files/{id}/{file_of(ana, id).lines[0].files[0].id}")
  disposition = reply.header("content-disposition")
  Text(disposition.cut_text("filename*=UTF-8''").1 else "")
}

test "a script that begins like a PDF isn't downloaded as a script" {
  play(() => {
    expect downloaded_as("quote.bat", "%PDF-1.7\r\ndel *") == "quote.bat.pdf"
  })
}

test "a download is named as the kind of file that it is, whatever it came as" {
  play(() => {
    (contents, kind) = each((pdf, ".pdf"), ("GIF89a, of a scratched floor", ".gif"))
    stem: Text = each("scan", "scan.pdf", "s".repeat(251))
    ending = each("", ".html", ".pdf", ".PDF", ".gif", ".exe ", "pdf")
    expect downloaded_as(stem + ending, contents).lower_ascii().ends_with(kind)
  })
}
