import avatar { Avatar }
import icons { Icon }
import unicode
import ../rules/estimate { Estimate }
import ../rules/shares { Share, split }
import ../store
import ../wording { headline, headline_range }
import ./bars { RangeBar, Scale }

pub view People() {
  live parts = split(store.home, store.totals.entries)
  live scale =
    Scale(@parts.filter_map(it => it.now.range()) + @parts.filter_map(it => it.planned.range()))

  <section class="sheet">
    <header>
      <h2>"Each person's share"</h2>
      <p>
        "A line is split evenly between the people who share it, so their shares add up to the household's total."
      </p>
    </header>
    <ul tabindex="-1">
      for share in @parts { <Person share={share} scale={@scale}/> }
    </ul>
    <div class="columns">
      <NewPerson/>
      <label>
        "Name on the receipt"
        <input
          maxlength="40"
          value={store.home.name}
          on.change={if tidy(value) is some(name) { store.rename_household(name) }}
        />
      </label>
    </div>
  </section>
}

view Person(share: Share, scale: Scale) {
  <li class="person">
    <div class="who">
      <Avatar name={share.name}/>
      <input
        aria-label="Rename {share.name}"
        maxlength="30"
        value={share.name}
        on.change={if tidy(value) is some(name) { store.save_person(share.id, name) }}
      />
      <button
        class="ghost icon"
        aria-label="Remove {share.name}"
        data-tip="Remove"
        on.click={store.delete_person(share.id)}
      >
        <Icon name={icons.x}/>
      </button>
    </div>
    <div class="parts">
      <Part class="now" label="Now" part={share.now} scale={scale}/>
      if not store.totals.clipped().is_empty() {
        <Part class="planned" label="With coupons" part={share.planned} scale={scale}/>
      }
    </div>
  </li>
}

view Part(label: Str, part: Estimate, scale: Scale, ...div) {
  <div ...>
    <p>
      "{label} " <strong>{headline(part)}</strong>
      if part.range() is some(range) { <span class="muted">" ({headline_range(range)})"</span> }
    </p>
    if part.range() is some(range) { <RangeBar weight={range} scale={scale}/> }
  </div>
}

view NewPerson() {
  var name = ""

  fn add() {
    store.add_person(tidy(@name) else return)
    @name = ""
  }

  <form on.submit={add()}>
    <div class="field-row">
      <label>"Someone who lives here" <input maxlength="30" value={edit @name}/></label>
      <button disabled={tidy(@name) is none}>"Add person"</button>
    </div>
  </form>
}

// It's none for a name that's blank.
fn tidy(typed: Str) -> Text? {
  name = unicode.trim(typed)
  if name.is_empty() { none } else { name }
}
