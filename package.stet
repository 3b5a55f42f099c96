stet 56 sha384:658c0ceddce032c2ec93ad0d6c2df790ca35b82e3f3ce2910de0543e517042ed50e513aa28f6096ac7d51be6bb79e9c1

// The sites that the page may load from or send to. It checks each address against this as it runs (stet doc NEEDS, Pages).
limits site
  may connect to self

  // Any module can copy the visit, so this keeps the others from making up one in another animal.
  only site/src/page/whereabouts may use site/src/rules/visit.Visit.new, site/src/rules/visit.Visit.jump

  // There's one scene. The pictures and the survey both get it from orchard.grow.
  only site/src/orchard/model may use site/src/scene/scene.Scene.new
  only site/src/orchard/orchard may use site/src/orchard/model.Model.into_scene

ui site/
