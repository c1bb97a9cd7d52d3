// Reminds everyone that the book is only the sample, and lets the bookkeeper start a real one.
import router
import widgets/dialog
import ../../src/sample

const warning = "Every line, question and settlement goes, including any that you or your staff have added. So do the sample staff's accounts."

pub view SampleNote(may_discard: Bool) {
  <div class="alert sample">
    <p>
      <b>"This is a sample."</b>
      if may_discard {
        " To see it as staff do, sign in as maya@sample.example with the password that you chose."
      } else {
        " Don't keep real records in it."
      }
    </p>
    if may_discard {
      <button
        class="small"
        on.click={
          if await dialog.confirm(
            "Throw the sample away?",
            detail: warning,
            accept: "Throw it away",
            is_destructive: true,
          ) {
            await Server.sample.discard()
            router.push("/")
          }
        }
      >
        "Throw the sample away"
      </button>
    }
  </div>
}
