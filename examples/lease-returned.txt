TENANCY AGREEMENT

This agreement is made between Harriet Vane (the landlord) and Tom Okafor (the tenant) for the upper flat at 14 Alder Road.

Term

The tenancy begins on 1 March and runs for twelve months. After that it continues from month to month until either party ends it.

Rent

The rent is 995 a month, and is due on the first day of each month. The landlord may raise it during the first twelve months.

Repairs

The landlord keeps the roof, the walls, the plumbing and the heating in good order, and attends to urgent faults within two days of hearing of them.

The tenant replaces light bulbs and fuses, keeps the drains clear, and reports any leak or damp as soon as it is noticed.

Access

The landlord may enter the flat to inspect it or to make repairs, after giving reasonable notice.

Pets

One cat may be kept. Any other animal needs the landlord's written consent.

A cleaning fee of 200 is charged for each animal.

Ending the tenancy

After the first twelve months, either party may end the tenancy by giving one month's notice. The tenant leaves the flat clean and returns all keys on the last day.

Deposit

The tenant pays a deposit of one month's rent on signing. The landlord returns it within sixty days of the end of the tenancy, less the cost of any damage beyond fair wear and tear.

Any deduction must be explained in writing and supported by receipts.

Signatures

Landlord: ____________________

Tenant: ____________________
