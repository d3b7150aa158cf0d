"""The Python side of legacy.stet. It only passes calls on to the old module."""
from decimal import Decimal

import depot
from stet import Invoice


def zone_for(postcode):
    return depot.zone_for(postcode)


def invoices(postcode, parcels):
    return [invoice(postcode, parcel) for parcel in parcels]


def invoice(postcode, parcel):
    lines = depot.surcharges(postcode, parcel.grams, parcel.a, parcel.b, parcel.c)
    return Invoice({name: Decimal(cents) / 100 for name, cents in lines.items()})
