stet 56 sha384:658c0ceddce032c2ec93ad0d6c2df790ca35b82e3f3ce2910de0543e517042ed50e513aa28f6096ac7d51be6bb79e9c1

// The sites that the page may load from or send to. It checks each address against this as it runs (stet doc NEEDS, Pages).
limits site
  may connect to self

  // The ranking can't call anything that works out hours or limits.
  only site/src/desk, site/src/views/, site/src/work/changes, site/src/rules/effects, site/src/rules/hours, site/src/rules/logbooks, site/src/rules/notices may use site/src/rules/effects.stet, site/src/rules/hours.stet, site/src/rules/limits.stet, site/src/rules/logbooks.stet

  // Nothing can be saved except through the store, which waits for other tabs.
  only site/src/work/area, site/src/work/store, site/src/work/turns may use Storage

ui site/
