// Who owes whom.
import ../main
import ./helpers { eggs, milk, rice, with_kitchen }

with main

test "eaters owe a package's owner, to the last cent" {
  with_kitchen((ann, bo, cy) => {
    expect ann.balances() == [0, 0, 0]
    _ = ann.buy(eggs, "3 piece", 100)
    meal = bo.eat([ann, bo, cy], eggs, "3 piece").int_at("id")
    expect cy.balances() == [66, -33, -33]

    _ = cy.delete("/meals/{meal}")
    expect cy.balances() == [0, 0, 0] and cy.debts() == []
  })
}

test "favors that run in a circle cancel" {
  with_kitchen((ann, bo, cy) => {
    _ = (ann.buy(milk, "1 l", 120), bo.buy(eggs, "6 piece", 180), cy.buy(rice, "1 kg", 200))
    _ = (ann.eat([ann], eggs, "3 piece"), bo.eat([bo], rice, "300 g"))
    expect ann.debts() == [(ann.id, bo.id, 90), (bo.id, cy.id, 60)]

    _ = cy.eat([cy], milk, "0.5 l")
    expect ann.debts() == [(ann.id, bo.id, 30)] and ann.balances() == [-30, 30, 0]
  })
}
