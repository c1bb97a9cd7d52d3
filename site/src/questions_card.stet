// Those of a month's questions and answers that this person may read.
import ../../share/money { Currency }
import ../../src/questions { Exchange }
import ./stretch_views { SpanLine }
import ./wording

pub view QuestionsCard(questions: List<Exchange>, is_closed: Bool, currency: Currency) {
  <div class="card records" id="questions">
    <h2>"Questions and answers"</h2>
    <small>
      "Each stretch is shown as it was. Only bookkeepers and the person asked see a question."
    </small>
    <ul>
      for question in questions {
        <li>
          <SpanLine span={question.gap} currency={currency}/>
          <small>
            "{question.asked_by} asked {question.asked_of} on {wording.day_and_clock(question.asked_at)}"
          </small>
          <p class="remark">{question.text}</p>
          if question.reply is some(reply) {
            <small>"{question.asked_of} answered on {wording.day_and_clock(reply.at)}"</small>
            <p class="remark">{reply.text}</p>
          } else {
            <span class="badge" class.warning={not is_closed}>
              if is_closed { "Never answered" } else { "Waiting for an answer" }
            </span>
          }
        </li>
      }
    </ul>
  </div>
}
