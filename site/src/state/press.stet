// The paper and the scale. They belong to the printer, so they stay the same from lesson to lesson.
import json { Json }
import storage
import ../card/paper { Paper }
import ../card/scale { Scale }

pub data Setup { paper: Paper = :a4, scale: Scale = :standard }

Setup is Json

live saved = storage.slot("press", Setup {})

pub live setup = @saved.value

pub fn choose_paper(paper: Paper) { @saved.change(it => it.paper = paper) }
pub fn choose_scale(scale: Scale) { @saved.change(it => it.scale = scale) }
