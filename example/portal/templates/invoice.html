<nav>
  <a href="/">Home</a>
  <a href="/plans/{{ customer.plan }}">Your plan</a>
  <a href="{{ url_for('help_page', topic='billing') }}">Help</a>
</nav>

<h1>Invoice {{ invoice.number }}</h1>
{% if invoice.is_due %}
<form action="/account/billing/invoices/{{ invoice.number }}/pay" method="post">
  <button>Pay</button>
</form>
{% else %}
<a href="/account/billing/invoices/{{ invoice.number }}/receipt">Receipt</a>
{% endif %}
<a href="/static/terms.pdf">Terms</a>
