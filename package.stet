stet 56 sha384:658c0ceddce032c2ec93ad0d6c2df790ca35b82e3f3ce2910de0543e517042ed50e513aa28f6096ac7d51be6bb79e9c1

// The sites that the page may load from or send to. It checks each address against this as it runs (stet doc NEEDS, Pages).
limits site
  may connect to self
  // A control mustn't write back a whole booking, since its copy may be out of date.
  only site/src/rules/ may use site/src/rules/plan.Plan.rebook
  // By the time that a form is sent, its story's id may name another story. The rules check that.
  only site/src/rules/ may use site/src/rules/plan.Plan.revise_story
  only site/src/rules/ may use site/src/rules/plan.Plan.remove_story
  // A story that's added without a form could have another's headline.
  only site/src/rules/ may use site/src/rules/plan.Plan.add_story
  // A control that changed the plan or wrote a file by itself could miss the times just typed.
  only site/src/controls, site/src/typing may use site/src/desk.step
  only site/src/controls may use site/src/desk.step_back, site/src/desk.step_forward
  only site/src/controls may use Files.download
  // A save at any other moment could move a control between its press and its click.
  only site/src/controls, site/src/views/inspector may use site/src/typing.save

ui site/
