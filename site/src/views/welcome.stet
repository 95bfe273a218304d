// What the desk shows while no chat is open.
import icons { Icon }
import ../rules/assignment { assignment_for }
import ../rules/prepared
import ../rules/procedure { Procedure }
import ../rules/weave
import ../state/work
import ./chat_list { NewChat }
import ./kind_icon { KindIcon }
import ./threads { Threads }

const example: List<Procedure> = [prepared.returns, prepared.new_address, prepared.parcel]

pub view Welcome() {
  <div class="welcome">
    <div class="pitch">
      <h1>"Four customers." <br/> "One next step."</h1>
      <p class="lead">
        "Keep this beside your chat tool. It weaves each customer's procedures into one guide, fills in replies for you to copy, and tells you who needs you next."
      </p>
      <div class="start">
        <button class="primary" on.click={work.start_practice()}>
          <Icon name={icons.play}/>"Try a practice shift"
        </button>
        <small class="muted">"Four made-up customers, who answer back."</small>
      </div>
      <div class="start">
        <h2 class="eyebrow">"Or start a real chat"</h2>
        <NewChat/>
      </div>
    </div>
    <Example/>
    <ul class="rules">
      <li>
        <h2><Icon name={icons.lock}/>"No crossed wires"</h2>
        "Each reply is filled from its own chat. Paste an order number into the wrong one, and it's refused."
      </li>
      <li>
        <h2><Icon name={icons.git_merge}/>"Ask once, correct once"</h2>
        "A shared question is asked one time. Correct its answer, and every step that used it reopens."
      </li>
      <li>
        <h2><Icon name={icons.timer}/>"A fair clock"</h2>
        "Promises count down and set the order. Waiting for a customer is never your delay."
      </li>
    </ul>
  </div>
}

view Example() {
  live strands = weave.strands(example.map(procedure => assignment_for(procedure)))
  live rows = weave.weave(@strands.filter(strand => strand.step.only_if is none))

  <figure>
    <figcaption>
      <strong>"Maya needs to"</strong>
      for procedure in example {
        <span class="swatch" data-color={procedure.color.name}>{procedure.title}</span>
      }
    </figcaption>
    for at, row in @rows key at {
      <div class="line">
        <Threads procedures={example} rows={@rows} at={at} is_done={at < 3}/>
        <KindIcon kind={row.step.kind}/>
        <span>{row.step.title}</span>
        if row.threads.size > 1 { <small>"asked once, for {row.threads.size}"</small> }
      </div>
    }
  </figure>
}
