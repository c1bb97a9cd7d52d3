// The questions that wait above a person's ledger.
import widgets/toasts
import ../../share/money { Currency }
import ../../src/questions { Exchange }
import ./layout { RemarkField }
import ./stretch_views { SpanLine }

pub view WaitingQuestions(questions: List<Exchange>, currency: Currency) {
  for question in questions {
    // allow(unchecked-edit): an answer is always new, and its field starts blank.
    <form
      class="card waiting"
      on.submit={
        await Server.questions.answer(question.id, form)
        toasts.show("Your answer has been sent.", kind: :success)
      }
    >
      <h2>"{question.asked_by} has a question for you"</h2>
      <SpanLine span={question.gap} currency={currency}/>
      <p class="remark">{question.text}</p>
      <RemarkField label="Your answer" name="text">
        "You can answer once. Only you and the bookkeepers see this."
      </RemarkField>
      <button class="primary">"Send answer"</button>
    </form>
  }
}
