// What the bookkeeper sees on a new server.
import locale
import ../../share/money { Currency }
import ../../src/book
import ../../src/sample
import ./layout { Field }

pub view Opening() {
  <hgroup>
    <h1>"A fresh cash book"</h1>
    <p>"Open it for your café, and then invite your staff under People."</p>
  </hgroup>
  <div class="columns">
    <OpenBookForm/>
    <SampleForm/>
  </div>
}

view OpenBookForm() {
  live zones = Server.book.time_zones()
  var today = locale.local_date(Clock.now())

  // allow(unchecked-edit): it only suggests today and this device's zone.
  <form class="card" on.submit={await Server.book.open(form)}>
    <h2>"Open your book"</h2>
    <Field label="Café's name" name="cafe" required autocomplete="organization"/>
    <Field label="Your name" name="name" required autocomplete="name"/>
    <label>
      "Currency"
      <select name="currency">
        for currency in Currency.all { <option value={currency}>{currency.label}</option> }
      </select>
    </label>
    if @zones is some(zones) {
      <label>
        "Café's time zone"
        <select name="zone" value={locale.zone_name() else "UTC"}>
          for zone in zones { <option value={zone}>{zone.replace("_", " ")}</option> }
        </select>
      </label>
    }
    <Field label="First day" name="first_day" type="date" value={@today} required/>
    <p class="muted">"Nothing can be dated before the first day. These can't be changed later."</p>
    <button class="primary">"Open the book"</button>
  </form>
}

view SampleForm() {
  <form class="card" on.submit={await Server.sample.load(locale.zone_name() else "UTC", form)}>
    <h2>"Or look around first"</h2>
    <p>
      "Load a fortnight at a made-up café, with four staff, a few shortages, and some receipts that turned up late. You can throw it away afterward."
    </p>
    <Field
      label="A password for the sample staff"
      name="password"
      type="password"
      required
      autocomplete="new-password"
    />
    <button>"Load the sample"</button>
  </form>
}
