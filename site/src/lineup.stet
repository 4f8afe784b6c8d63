// The housemates and their order, before the draft opens.
import browser
import icons { Icon }
import random
import router
import extra/sortable { Sortable }
import widgets/dialog
import widgets/toasts
import ../../share/board { Board, Housemate }
import ../../src/housemates
import ./labels { NameTag }

pub view Lineup(board: Board) {
  <section class="card stack lineup">
    <hgroup>
      <h2>"Draft order"</h2>
      <p>"Whoever has the fewest minutes picks next. This order settles ties."</p>
    </hgroup>
    if board.i_organize {
      <OrderEditor board={board}/>
    } else {
      <ol class="bare stack">
        for housemate in board.housemates {
          <li class="line">
            <span class="rank">{housemate.seat}</span><NameTag housemate={housemate}/>
          </li>
        }
      </ol>
      <button class="ghost" on.click={leave(board.id)}>"Leave this cleanup"</button>
    }
    if board.invitation_code is some(code) { <InvitationLink id={board.id} code={code}/> }
  </section>
}

view OrderEditor(board: Board) {
  // A new order shows while it's being saved.
  live order = Server.housemates.set_order.pending_for(board.id)?.order else board.order()
  live in_order = @order.filter_map(id => board.housemates.first_where(it => it.id == id))

  fn move_one(move: sortable.Move<Text>) {
    var moved = copy @order
    move.apply(edit moved, id => id)
    Server.housemates.set_order(board.id, moved)
  }

  fn shuffle() {
    var shuffled = copy @order, dice = random.new(Random.below(1 << 30))
    dice.shuffle(edit shuffled)
    Server.housemates.set_order(board.id, shuffled)
  }

  <Sortable
    items={@in_order}
    id={it => it.id}
    name={it => it.name}
    label="Draft order"
    on.move={move_one(value)}
  >
    view row(housemate) {
      <div class="line">
        <span class="rank">{housemate.seat}</span>
        <NameTag housemate={housemate}/>
        if not housemate.is_me { <RemoveButton id={board.id} housemate={housemate}/> }
      </div>
    }
  </Sortable>
  if board.housemates.size > 1 {
    <button on.click={shuffle()}><Icon name={icons.shuffle}/>"Shuffle"</button>
  }
}

view RemoveButton(id: Text, housemate: Housemate) {
  action remove() {
    skip if running

    detail = "Their wish list is deleted, and the invitation link is replaced."
    if await dialog.confirm(
      "Remove {housemate.name}?",
      detail: detail,
      accept: "Remove",
      is_destructive: true,
    ) {
      await Server.housemates.remove(id, housemate.id)
    }
  }

  <button class="ghost icon small end" aria-label="Remove {housemate.name}" on.click={remove()}>
    <Icon name={icons.x}/>
  </button>
}

action leave(id: Text) {
  skip if running

  detail = "Your wish list is deleted, and you'd need the invitation link to come back."
  if await dialog.confirm(
    "Leave this cleanup?",
    detail: detail,
    accept: "Leave",
    is_destructive: true,
  ) {
    await Server.housemates.leave(id)
    router.replace("/")
  }
}

view InvitationLink(id: Text, code: Text) {
  var origin = ""
  live link: Text = "{@origin}/join/{code}"

  // The server can draw this view too, and only a browser knows its own address.
  task read_origin { @origin = window.origin }

  action copy_link() {
    skip if running

    if await Clipboard.write(@link) {
      toasts.show("Link copied. Send it to your housemates.", kind: :success)
    } else {
      toasts.show(
        "Your browser wouldn't copy it. Select the link and copy it yourself.",
        kind: :warning,
      )
    }
  }

  action replace_link() {
    skip if running

    detail = "The old link stops working. Everyone who has joined stays in."
    if await dialog.confirm("Replace the invitation link?", detail: detail, accept: "Replace") {
      await Server.housemates.replace_link(id)
      toasts.show("The link has been replaced.", kind: :success)
    }
  }

  <div class="invite">
    <label>"Invitation link" <input readonly value={@link}/></label>
    <button on.click={copy_link()}><Icon name={icons.link}/>"Copy"</button>
  </div>
  <button on.click={replace_link()}><Icon name={icons.refresh_cw}/>"Replace the link"</button>
}
