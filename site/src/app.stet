// The page's frame. Its screens share one path, so that any host of plain files can serve it.
import icons { Icon }
import ./views/odometers { Odometers }

table Screen | label: Str {
  odometers  | "Odometers"
}

view Page(screen: Screen = :odometers) at "/" {
  <title>"{screen.label} · Who Drove These Miles"</title>
  <div class="shell">
    <header>
      <a class="brand" href="/"><Icon name={icons.truck}/>"Who Drove These Miles"</a>
      <nav>
        for each in Screen.all {
          <a href="/?screen={each.name}" aria-current={if each == screen { "page" }}>
            {each.label}
          </a>
        }
      </nav>
    </header>
    match screen {
      :odometers => <Odometers/>
    }
  </div>
}
