// One owner's file: what they need next, and all that has happened.
import icons { Icon }
import router
import widgets/dialog
import ../../src/others_work { OthersWork }
import ../../src/owner_file { OwnerFile }
import ../../src/snapshots { Removal }
import ./balance_card { BalanceCard }
import ./layout { Shell }
import ./next_step { NextStep }
import ./old_screens { old_screen_guard }
import ./owner_forms { EditOwnerDialog }
import ./report_forms { ReportButtons }
import ./timeline { Timeline }

view OwnerScreen(id: Text) at "/owners/{id}" in Shell {
  live file = await Server.owner_file.get(id)
  var is_editing = false

  <title>{@file.details.name}</title>
  <header>
    <hgroup><h1>{@file.details.name}</h1><p>{@file.details.property}</p></hgroup>
    <div class="row reports"><ReportButtons id={id}/></div>
  </header>
  <div class="with-aside">
    <div class="stack">
      <NextStep file={@file}/>
      if @file.balance is some(sums) { <BalanceCard file={@file} sums={sums}/> }
      <h2>"History"</h2>
      <Timeline file={@file}/>
    </div>
    <aside class="card stack">
      <Facts file={@file}/>
      <div class="row">
        <button class="small" on.click={@is_editing = true}>"Edit details"</button>
        if @file.removal is some(removal) {
          <RemoveButton removal={removal} others_work={@file.others_work}/>
        }
      </div>
    </aside>
  </div>
  if @is_editing {
    <EditOwnerDialog
      id={id}
      details={@file.details}
      is_locked={not @file.may_change_particulars}
      on.close={@is_editing = false}
    />
  }
}

view RemoveButton(removal: Removal, others_work: OthersWork) {
  live guard = old_screen_guard(removal, others_work, is_form_open: remove.running)

  action remove() {
    skip if running

    detail = "This is for an owner who was added by mistake. Their visits, notes and files go too."
    if await dialog.confirm(
      "Remove {removal.details.name}?",
      detail,
      accept: "Remove",
      is_destructive: true,
    ) {
      await @guard.send(:remove_owner(@guard.seen))
      router.push("/")
    }
  }

  <button class="small ghost" on.click={remove()}>"Remove owner"</button>
}

view Facts(file: OwnerFile) {
  <dl class="facts">
    <dt><Icon name={icons.map_pin}/>"Address"</dt>
    <dd>{or_unknown(file.details.address)}</dd>
    <dt><Icon name={icons.phone}/>"Phone or email"</dt>
    <dd>{or_unknown(file.details.contact)}</dd>
  </dl>
}

fn or_unknown(detail: Str) -> Text {
  if detail.is_blank() { "Not recorded" } else { detail }
}
