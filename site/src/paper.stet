// What the release form and the statement share.
import icons { Icon }

// The bar above a paper, which isn't printed. `children` are any buttons that go beside Print.
pub view PaperBar(owner_id: Str, name: Str, may_print: Bool = true, children: view()) {
  <div class="row screen-only">
    <a href="/owners/{owner_id}">"Back to {name}"</a>
    if may_print {
      <div class="row end">
        children()
        <button class="primary" on.click={Window.print()}>
          <Icon name={icons.printer}/>"Print"
        </button>
      </div>
    }
  </div>
}

// `children` are any further rows of the list.
pub view PaperHeading(
  heading: Str,
  production: Str,
  owner: Str,
  property: Str,
  address: Str,
  children: view(),
) {
  <h1>{heading}</h1>
  <dl>
    <dt>"Production"</dt><dd>{production}</dd>
    <dt>"Owner"</dt><dd>{owner}</dd>
    <dt>"Property"</dt><dd>{property}</dd>
    if not address.is_blank() { <dt>"Address"</dt><dd>{address}</dd> }
    children()
  </dl>
}
