// A release to print and take to the owner. It has no amounts, so anyone on the crew can carry it.
import locale
import time { Date }
import ../../src/closing { Closing }
import ../../src/owner_file { OwnerFile }
import ../../src/production
import ./covered { Covered }
import ./layout { Shell }
import ./paper { PaperBar, PaperHeading }

view ReleaseFormScreen(id: Text) at "/owners/{id}/form" in Shell {
  live file = await Server.owner_file.get(id)
  live settings = await Server.production.settings()
  live today = await Server.production.today()
  live has_open_complaint = @file.status is :needs_settlement

  <title>"Release for {@file.details.name}"</title>
  <PaperBar owner_id={id} name={@file.details.name} may_print={not @has_open_complaint}>
    if @file.closing is :to_pay | :to_recover {
      <a class="button" href="/owners/{id}/statement">"Open the statement"</a>
    }
  </PaperBar>
  if @has_open_complaint {
    <p class="alert danger">"A complaint is open, so there's no release to sign yet."</p>
  } else {
    if @file.closing is :any_balance {
      <p class="alert screen-only">
        "Get today's statement from an accountant, to go with this form."
      </p>
    }
    <ReleaseForm file={@file} title={@settings.title} today={@today}/>
  }
}

view ReleaseForm(file: OwnerFile, title: Str, today: Date) {
  <article class="paper light">
    <PaperHeading
      heading="Location release"
      production={title}
      owner={file.details.name}
      property={file.details.property}
      address={file.details.address}
    />
    <p>"This release covers the production's use of the property, including:"</p>
    <Covered file={file}/>
    <p>{closing_words(file.closing, today)}</p>
    <div class="signatures"><span>"Signature"</span><span>"Name"</span><span>"Date"</span></div>
  </article>
}

fn closing_words(closing: Closing, today: Date) -> Text {
  opening = "I confirm that the property has been returned to me, that any complaint above has been settled, and that"
  statement = "my statement of {locale.date(today)}"
  balance = "the balance on {statement}"
  match closing {
    :square => "{opening} nothing more is owed to me."
    :to_pay => "{opening} nothing more will be owed to me once I have been paid {balance}."
    :to_recover =>
      "{opening} nothing more is owed to me. I will return {balance} to the production."
    :any_balance => "{opening} nothing more will be owed to me once I have been paid any balance due to me on {statement}. I will return any balance due from me on that statement to the production."
  }
}
