Pages of the app at portal/app.py:7
  GET   /                                           home       portal/app.py:9
  GET   /plans/<name>                               plan       portal/plans.py:6
  GET   /plans/compare                              compare    portal/plans.py:10
  POST  /plans/switch                               switch     portal/plans.py:14
  GET   /account/billing/invoices/<int:number>      invoice    portal/billing/invoices.py:6
  POST  /account/billing/invoices/<int:number>/pay  pay        portal/billing/invoices.py:10
  GET   /offers/roaming/<country>                   roaming    portal/offers/roaming.py:4     (may not be registered)
  GET   /offers/<season>/<int:year>                 seasonal   portal/offers/seasonal.py:4    (may not be registered)
  GET   /<path:topic>/help                          help_page  portal/app.py:17

Collisions
  hidden: GET /plans/compare
    wins   /plans/<name>   plan     portal/plans.py:6
    loses  /plans/compare  compare  portal/plans.py:10
  order unknown: GET /offers/roaming/1
    either  /offers/roaming/<country>    roaming   portal/offers/roaming.py:4
    or      /offers/<season>/<int:year>  seasonal  portal/offers/seasonal.py:4
  partly hidden: GET /plans/help
    wins   /plans/<name>       plan       portal/plans.py:6
    loses  /<path:topic>/help  help_page  portal/app.py:17
  order unknown: GET /offers/roaming/help
    either  /offers/roaming/<country>  roaming    portal/offers/roaming.py:4
    or      /<path:topic>/help         help_page  portal/app.py:17

Redirects that lead nowhere
  portal/billing/invoices.py:12: no page matches /account/billing/invoices/latest

Links that lead nowhere
  portal/templates/invoice.html:13: no page matches /account/billing/invoices/{{ invoice.number }}/receipt

9 pages, 4 collisions (0 harmless), 2 redirects (1 dead, 0 computed), 6 links (1 dead, 1 computed), 0 warnings
