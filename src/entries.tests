import server/scenarios { TestClient }
import ./main { play }
import ./scenes { add_owner, complain, december, manager }

test "an entry needs a listed owner, and a day that has come" with scenarios {
  play(() => {
    leo = manager("leo")
    id = add_owner(leo, "Ada Finch")
    today = Date { year: 2027, month: 3, day: 1 }
    complain(leo, id, today, "Mud")
    expect complain(leo, id, Date { ..today, day: 2 }, "Mud") fails e
      and e.message.contains("hasn't come yet")
    expect complain(leo, id, Date { ..today, year: 27 }, "Mud") fails e
      and e.message.contains("four digits")
    expect complain(leo, "nobody", december(1)) fails e and e.kind is :not_found
  })
}
