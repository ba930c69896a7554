stet 56 sha384:658c0ceddce032c2ec93ad0d6c2df790ca35b82e3f3ce2910de0543e517042ed50e513aa28f6096ac7d51be6bb79e9c1

// The sites that the page may load from or send to. It checks each address against this as it runs (stet doc NEEDS, Pages).
limits site
  may connect to self

  // The owner wants no opt-out from the checks on attributes. extra/data_table would bring it in.
  nobody may use markup.attribute_text

  // A click on a tapped button needs this. The claims in app.stet keep it to that one call.
  only site/src/taps may use browser.Navigation

  // The race has to be ready for a phase before that begins, which game.stet sees to.
  only site/src/game may use site/src/phases.begin_title, site/src/phases.begin_countdown
  only site/src/game may use site/src/phases.begin_pause, site/src/phases.begin_ending
  only site/src/game may use site/src/phases.tick

ui site/
