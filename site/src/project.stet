// Everything that's kept in the browser for one celebration.
import json { Json }
import ./lists/sample { sample_text }
import ./lists/shot_list { ShotList }
import ./rules/plan { Plan }
import ./rules/shot { Person }

pub data Project { title: Text, list: ShotList, plan: Plan = Plan {} }

pub Project is Json

pub fn Project.sample() -> Project {
  var plan = Plan { essential: [Person.named("Abuela Carmen"), Person.named("Abuelo Chuy")] }
  plan.groups["sofia"] = :quinceanera
  plan.set_mark("XV_411", :pinned)
  Project { title: "Los XV de Sofía", list: ShotList { text: sample_text }, plan }
}
