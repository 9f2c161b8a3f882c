// Canceling an offering, and restoring it. delays.tests has the reports on whom that delays.
import ../main { with_server }
import ./replies { plan_in }
import ./requests { add_person, cancel }
import ./schools { open_school }

with main

test "plans avoid a canceled offering until it's restored" {
  with_server(() => {
    science = open_school()
    ann = add_person("ann", :student)
    path = "/courses/LAB/cancellations/2028-spring"
    for _ in 0..2 { expect cancel(science, "LAB", "2028-spring").status() == 204 }
    expect science.get("/courses/LAB").json_at("canceled") == `["2028-spring"]`
    expect plan_in(ann.get("plan?target=CHEM")).outline() == "2029-spring CHEM LAB"
    expect ann.get("earliest/THESIS").text_at("term") == "2029-fall"

    for other in [ann.client, add_person("art", :department).client] {
      expect cancel(other, "LAB", "2029-spring").status() == 403
      expect other.delete(path).status() == 403
    }

    expect science.delete(path).status() == 204 and science.delete(path).status() == 404
    expect plan_in(ann.get("plan?target=CHEM")).outline() == "2028-spring CHEM LAB"
  })
}

test "only an upcoming offering can be canceled" {
  with_server(() => {
    science = open_school()
    expect cancel(science, "LAB", "2027-fall").text_at("code") == "not_offered"
    expect cancel(science, "LAB", "2027-spring").text_at("code") == "not_upcoming"
    expect cancel(science, "LAB", "2037-spring").status() == 204
    expect cancel(science, "LAB", "2038-spring").text_at("code") == "not_upcoming"
    expect cancel(science, "MAGIC", "2028-spring").status() == 404
    expect cancel(science, "ALGEBRA", "2027-fall").status() == 204
    expect add_person("ann", :student).get("earliest/ALGEBRA").text_at("term") == "2028-spring"
  })
}
