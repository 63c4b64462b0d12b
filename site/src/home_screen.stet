// The first screen, which is the queue for the animator and guardians, and their own loops for a
// client.
import ../../src/account
import ../../src/commissions
import ../../src/queue
import ../../src/shop
import ./board { Board }
import ./layout { Shell }
import ./my_loops { MyLoops }

view Home() at "/" in Shell {
  live me = await Server.account.me()
  live front = await Server.shop.front()
  live queued = await Server.queue.board()
  live mine = await Server.commissions.mine()
  live places = await Server.queue.my_places()

  if @me.role is :client {
    <MyLoops front={@front} mine={@mine} places={@places}/>
  } else {
    <Board front={@front} queued={@queued} may_edit_shop={@me.role is :animator}/>
  }
}
