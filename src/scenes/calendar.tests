// Setting the current term.
import ../main { with_server }
import ./requests { add_person, registrar, set_term }

with main

test "the registrar sets the current term" {
  with_server(() => {
    ann = add_person("ann", :student).client
    expect ann.get("/calendar").text_at("code") == "no_current_term"
    expect set_term(ann, "2027-spring").status() == 403
    expect set_term(registrar(), "2027-autumn").status() == 400
    for term in ["2027-spring", "2027-fall"] {
      expect set_term(registrar(), term).status() == 204
      expect ann.get("/calendar").text_at("current_term") == term
    }
  })
}
