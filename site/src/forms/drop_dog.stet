// Leaves a dog in the veterinarians' care.
import unicode
import ../rules/change { Change }
import ../rules/stop { Dog }
import ../rules/visits { Visit }
import ./desk
import ./frame { FormFrame }
import ./mistake { Mistake }

const usual_reasons: List<Text> = [
  "Sore wrist", "Sore shoulder", "Sore feet", "Tired", "Not eating", "In heat",
]

pub view DropDog(visit: Visit) {
  var dog = Dog { name: "" }

  fn read_form() -> Change { :drop_dog(visit.bib, visit.index, read_dog(@dog)) }

  <FormFrame
    title="Drop a dog from {visit.musher}'s team"
    bib={visit.bib}
    accept="Leave with the vets"
    on.submit={desk.submit(() => read_form())}
  >
    <DogFields label="Dog" dog={edit @dog}/>
    <div class="row whole" role="group" aria-label="Usual reasons">
      for reason in usual_reasons {
        <button type="button" aria-pressed={@dog.reason == reason} on.click={@dog.reason = reason}>
          {reason}
        </button>
      }
    </div>
  </FormFrame>
}

pub view DogFields(label: Str, edit dog: Dog) {
  <label>"{label}: name or tag" <input autocomplete="off" value={edit @dog.name}/></label>
  <label>"{label}: reason" <input autocomplete="off" value={edit @dog.reason}/></label>
}

pub fn read_dog(typed: Dog) -> Dog {
  name = unicode.trim(typed.name)
  if name.is_empty() {
    fail Mistake { message: "Give a name or a tag for each dog that stays behind." }
  }

  Dog { ..typed, name, reason: unicode.trim(typed.reason) }
}
