stet 56 sha384:658c0ceddce032c2ec93ad0d6c2df790ca35b82e3f3ce2910de0543e517042ed50e513aa28f6096ac7d51be6bb79e9c1

// The sites that the page may load from or send to. It checks each address against this as it runs (stet doc NEEDS, Pages).
limits site
  may connect to self
  // A control mustn't write back a whole booking, since its copy may be out of date.
  only site/src/rules/ may use site/src/rules/plan.Plan.rebook
  // By the time that a form is sent, its story's id may name another story. The rules check that.
  only site/src/rules/ may use site/src/rules/plan.Plan.revise_story
  only site/src/rules/ may use site/src/rules/plan.Plan.remove_story
  // A story that's added without a form could have another's headline.
  only site/src/rules/ may use site/src/rules/plan.Plan.add_story
  // A file that a control wrote by itself could miss the times that were just typed.
  only site/src/desk may use Files.download

ui site/
