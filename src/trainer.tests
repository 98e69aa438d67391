import server/scenarios { start }
import ./scenes { log_in, sign_up, start_with_trainer, with_no_trainer }

with scenarios

test "a new trainer takes the fiber account from the former one" {
  with_no_trainer(() => {
    start_with_trainer("tess")
    (tess, ann) = (log_in("tess"), sign_up("ann"))

    start_with_trainer("ann")
    expect tess.get("/fiber").status() == 200 and ann.get("/fiber").status() == 403

    start_with_trainer("theo")
    expect log_in("theo").get("/fiber").status() == 200
    for former in [tess, log_in("tess")] { expect former.get("/fiber").status() == 403 }
  })
}
