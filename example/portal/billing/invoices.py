from webkit import Section, redirect

invoices = Section("/invoices")


@invoices.page("/<int:number>")
def invoice(number): ...


@invoices.form("/<int:number>/pay")
def pay(number):
    return redirect("/account/billing/invoices/latest")
