from webkit import Portal, redirect

from . import billing, offers, plans


def create_app():
    app = Portal()

    @app.page("/")
    def home():
        return redirect("/plans/compare")

    app.mount(plans.section)
    app.mount(billing.section, under="/account")
    app.mount(offers.section)

    @app.page("/<path:topic>/help")
    def help_page(topic): ...

    return app
