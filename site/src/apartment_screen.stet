// One apartment.
import ../../src/account
import ../../src/apartments
import ./household_panel { HouseholdPanel }
import ./layout { Shell }

view ApartmentScreen(id: Text) at "/apartments/{id}" in Shell {
  live overview = await Server.apartments.get(id)
  live is_counselor = await Server.account.is_counselor()

  <title>{@overview.details.name}</title>
  <h1>{@overview.details.name}</h1>
  <HouseholdPanel apartment_id={id} is_counselor={@is_counselor}/>
}
