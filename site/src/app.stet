// The page's frame. Its screens share one path, so that any host of plain files can serve it.
import icons { Icon }
import ./views/odometers { Odometers }
import ./views/queue { Queue }

table Screen | label: Str {
  queue      | "Queue"
  odometers  | "Odometers"
}

view Page(screen: Screen = :queue, gap: Int? = none) at "/" {
  <title>"{screen.label} · Who Drove These Miles"</title>
  <div class="shell">
    <header>
      <a class="brand" href="/"><Icon name={icons.truck}/>"Who Drove These Miles"</a>
      <nav>
        for each in Screen.all {
          <a href="/?screen={each.name}" aria-current={if each == screen { "page" }}>
            {each.label}
          </a>
        }
      </nav>
    </header>
    match screen {
      :queue => <Queue asked_for={gap}/>
      :odometers => <Odometers/>
    }
  </div>
}
