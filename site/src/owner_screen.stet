// One owner's file: what they need next, and all that has happened.
import icons { Icon }
import ../../src/owner_file
import ../../src/state { Details }
import ./layout { Shell }
import ./next_step { NextStep }
import ./report_forms { ReportButtons }
import ./timeline { Timeline }

view OwnerScreen(id: Text) at "/owners/{id}" in Shell {
  live file = await Server.owner_file.get(id)

  <title>{@file.details.name}</title>
  <header>
    <hgroup><h1>{@file.details.name}</h1><p>{@file.details.property}</p></hgroup>
    <div class="row"><ReportButtons id={id}/></div>
  </header>
  <div class="with-aside">
    <div class="stack">
      <NextStep file={@file}/>
      <h2>"History"</h2>
      <Timeline file={@file}/>
    </div>
    <aside class="card stack">
      <Contact details={@file.details}/>
    </aside>
  </div>
}

view Contact(details: Details) {
  <dl class="facts">
    <dt><Icon name={icons.map_pin}/>"Address"</dt>
    <dd>{or_unknown(details.address)}</dd>
    <dt><Icon name={icons.phone}/>"Phone or email"</dt>
    <dd>{or_unknown(details.contact)}</dd>
  </dl>
}

fn or_unknown(detail: Str) -> Text {
  if detail.is_blank() { "Not recorded" } else { detail }
}
