// Leaves a dog in the veterinarians' care.
import ../rules/change { Change }
import ../rules/stop { Dog }
import ../rules/visits { Visit }
import ./desk
import ./fields { DroppedDogFields, read_dropped_dog }
import ./frame { FormFrame }

const usual_reasons: List<Text> = [
  "Sore wrist", "Sore shoulder", "Sore feet", "Tired", "Not eating", "In heat",
]

pub view DropDog(visit: Visit) {
  var dog = Dog { name: "" }

  fn read_form() -> Change { :drop_dog(visit.bib, visit.index, read_dropped_dog(@dog)) }

  <FormFrame
    title="Drop a dog from {visit.musher}'s team"
    bib={visit.bib}
    accept="Leave with the vets"
    on.submit={desk.submit(() => read_form())}
  >
    <DroppedDogFields label="Dog" dog={edit @dog}/>
    <div class="row whole" role="group" aria-label="Usual reasons">
      for reason in usual_reasons {
        <button type="button" aria-pressed={@dog.reason == reason} on.click={@dog.reason = reason}>
          {reason}
        </button>
      }
    </div>
  </FormFrame>
}
