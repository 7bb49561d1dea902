import server/scenarios { anonymous, checkpoint, wait }
import ./support/scenes { with_server }
import ./support/users { join, mailed_code, try_log_in, try_password }

with scenarios

test "a mailed link replaces a forgotten password, once" {
  with_server(() => {
    rex = join("rex", "reviewer")
    since = checkpoint()
    expect anonymous().post("/forgot", "email=rex@example.com", :form).status() == 200
    code = mailed_code(since, "rex")
    expect anonymous().get("/password?code={code}").contains(code)

    expect try_password(code, "short").status() == 400
    expect try_password(code, "a+new+phrase").status() == 303
    expect try_password(code, "another+one").status() == 403

    expect rex.get("/").status() == 401
    expect try_log_in("rex", "a+new+phrase").status() == 303
    expect not since.was_logged(code)
  })
}

test "a link that has expired says so" {
  with_server(() => {
    _ = join("rex", "reviewer")
    since = checkpoint()
    expect anonymous().post("/forgot", "email=rex@example.com", :form).status() == 200
    code = mailed_code(since, "rex")
    wait(2h, jumps: 20)

    refused = try_password(code, "a+new+phrase")
    expect refused.status() == 403 and refused.contains("expired")
  })
}
